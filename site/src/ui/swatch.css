span { display: inline-block; flex: none; vertical-align: middle; }
.batch { vertical-align: baseline; }
.batch .wings { margin-right: 0.3em; }
.blob { width: 1.9rem; height: 1.9rem; border-radius: 50%; box-shadow: 0 0 0 1px #fff4; }

.wings {
  width: 1.6rem;
  height: 1rem;
  clip-path: polygon(50% 0, 60% 12%, 100% 70%, 94% 88%, 62% 100%, 50% 86%, 38% 100%, 6% 88%, 0 70%, 40% 12%);
}

.bark { background: repeating-linear-gradient(93deg, var(--bark) 0 3px, #75553a 4px, #a37f5c 7px); }
.stripes { background: repeating-linear-gradient(90deg, var(--stripes) 0 3px, #754c1f 3px 6px); }
.lichen { background: radial-gradient(#cfe3ae 30%, #0000 45%) 0 0 / 7px 6px, var(--lichen); }
.soot { background: var(--soot); }
.chalk { background: radial-gradient(#66625c 18%, #0000 30%) 0 0 / 8px 5px, var(--chalk); }
.clay { background: radial-gradient(#fbd3a8 22%, #0000 32%) 0 0 / 6px 6px, var(--clay); }
