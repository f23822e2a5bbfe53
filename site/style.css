@import "stet/look";

@palette { color: #1d5f9e; gray: cool }

/* Throughout the app, blue is your own plan and amber is the part that it shares. */
:root {
  --font-heading: "Iowan Old Style", Charter, "Palatino Linotype", Georgia, serif;
  --mine: light-dark(#3b82c4, #5b9fdd);
  --shared: light-dark(#e8930c, #f5b041);
}

/* Fields that sit side by side where there's room. */
.fields { display: grid; gap: 1rem; grid-template-columns: repeat(auto-fit, minmax(11rem, 1fr)); align-items: start }
.month-field { display: grid; gap: .4rem; grid-template-columns: 1fr 1fr; align-items: end }

.whoami { flex-wrap: nowrap; min-width: 0 }
.whoami a { flex: 1; overflow: hidden; color: inherit; text-decoration: none; text-overflow: ellipsis; white-space: nowrap }
.signed-out { visibility: hidden }
