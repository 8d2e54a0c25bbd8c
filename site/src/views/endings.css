.plan { border: 1px dashed var(--tone) }
h2, strong { color: var(--tone) }
.gist { font-size: .87rem; line-height: 1.35 }
.endings { display: grid; gap: .35rem }

.ending {
  display: flex;
  gap: .6rem;
  align-items: center;
  padding: .4rem .55rem;
  border: 2px solid var(--hairline);
  border-radius: .6rem;
  font-size: .87rem;
  font-weight: 400;
  line-height: 1.3;
  cursor: pointer;
}

.ending:has(:checked) { border-color: var(--tone) }
.ending input { flex: none }
.ending small { display: block; color: var(--muted-foreground) }
