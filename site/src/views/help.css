ul { display: grid; gap: 10px; margin: 0; padding: 0; list-style: none; }
li { display: grid; grid-template-columns: 30px 1fr; align-items: center; gap: 12px; margin: 0; color: var(--faint); }
p { margin-top: 14px; color: var(--faint); }
h3 { margin: 18px 0 0; font-size: 1.15rem; font-weight: 500; font-style: italic; color: #ffe2a0; }
b { color: var(--ink); }

/* Each swatch is a small likeness of the thing in the picture. */
i { justify-self: center; width: 22px; height: 22px; border-radius: 50%; }
.sight-junction { border: 2px solid #e4f2e6; background: #0d1424; }
.sight-ground { width: 28px; border-radius: 6px; background: linear-gradient(90deg, #a9dc62, #2a92a5, #7548ba, #ec4458); }
.sight-pulse { width: 12px; height: 12px; background: #6fe9ff; box-shadow: 0 0 8px #6fe9ff; }
.sight-direction { width: 12px; height: 12px; border: solid #ff7d92; border-width: 2px 2px 0 0; border-radius: 0; rotate: 45deg; }
.sight-circle { border: 3px solid #ffc4de; box-shadow: 0 0 9px #ff3d8b, inset 0 0 6px #ff3d8b; }
.sight-parcel { width: 11px; height: 11px; border-radius: 1px; background: #ffd66e; rotate: 20deg; }
