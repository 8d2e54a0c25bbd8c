.tray {
  display: flex;
  flex-wrap: wrap;
  gap: .6rem;
  align-items: center;
  justify-content: center;
  min-height: 5.25rem;
  padding: .6rem;
  border-top: 3px solid #a98a5e;
  outline: none;
  background:
    repeating-linear-gradient(45deg, #a98a5e30 0 1.5px, transparent 0 12px),
    repeating-linear-gradient(-45deg, #a98a5e30 0 1.5px, transparent 0 12px),
    #2a121c;
}

.stepper { display: flex; gap: .5rem; outline: none }
.award { display: flex; gap: .5rem; align-items: center; margin: 0 .6rem 0 0; font-weight: 700 }

.strip {
  display: grid;
  flex: 0 1 10.5rem;
  gap: .15rem;
  justify-content: stretch;
  padding: .4rem 0 .25rem;
  border-radius: 4px;
  background: var(--paper);
  box-shadow: 0 3px 0 #0008;
  color: var(--ink);
  text-align: center;
  transition: translate .15s;
}

.strip strong { display: block; background: var(--tone); font: 700 1rem/1.6 var(--typewriter) }
.strip small { display: block; color: inherit; font-size: .8rem }
.strip:enabled:hover { translate: 0 -3px }
.strip:disabled { opacity: 1; filter: brightness(.55) }

@media (max-width: 640px) {
  .strip { flex-basis: 9.5rem }
  .tray:has(.stepper) { min-height: 0; padding: .4rem }
  .stepper button { min-width: 2.9rem; min-height: 2.6rem }
  .stepper .caption { position: absolute; clip-path: inset(50%) }
}
