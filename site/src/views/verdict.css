.verdict { border-color: var(--tone); gap: .5rem }
h2 { color: var(--tone) }
p { font-size: .87rem; line-height: 1.35 }
.choice { font-size: 1rem; font-weight: 700 }
.better { color: var(--advice) }

h3 {
  display: flex;
  gap: .35rem;
  align-items: center;
  padding-top: .65rem;
  border-top: 1px solid var(--hairline);
  color: var(--neon);
  font: italic 700 1.1rem var(--font-heading);
}

h3 :global(svg) { fill: currentColor }

.sum { display: flex; flex-wrap: wrap; gap: .3rem; padding: 0; list-style: none }
.sum strong { display: block; font-size: 1.15rem }
.sum small { display: block; color: inherit; font-size: .7rem }

.sum li {
  margin: 0;
  padding: .25rem .4rem;
  border: 1px solid transparent;
  border-radius: .4rem;
  background: #0006;
  color: var(--tone);
  line-height: 1.2;
  text-align: center;
}

.sum .lit { border-color: var(--paper) }
.sum .total { background: var(--tone); color: var(--ink) }
