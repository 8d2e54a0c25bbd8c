.trophy {
  --shade: #09070c;
  --shine: #453a50;
  --center: #6b5a7a;
  flex: none;
  width: 2.5rem;
  height: 2.5rem;
  border-radius: 50%;
  background:
    radial-gradient(circle, var(--ink) 5%, var(--center) 7% 22%, transparent 24%),
    repeating-radial-gradient(circle, #0002 0 1px, transparent 1px 3px),
    repeating-conic-gradient(var(--shade) 0, var(--shine) 12%, var(--shade) 28% 50%);
}

.silver { --shade: #969cab; --shine: #fff; --center: var(--neon) }
.gold { --shade: #dba020; --shine: #fff3b8; --center: var(--neon) }
