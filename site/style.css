@import "stet/look";
@import "./styles/frame.css";
@import "./styles/board.css";
@import "./styles/jobs.css";
@import "./styles/side.css";
@import "./styles/reports.css";
@import "./styles/plant.css";

@palette { color: #1d5c96; gray: neutral }

:root {
  --font-size: 14px;
  --paper: light-dark(#f6f2e9, #151617);
  --background: light-dark(#fffefb, #1e2022);
  --sheet: var(--background);
  --lane: light-dark(#f8f5ee, #25282b);
  --rule: light-dark(#e6e0d2, #35393d);
  --ink: light-dark(#23303c, #e8e6df);
  --alarm: light-dark(#c42b25, #ff7d73);
  --caution: light-dark(#8f5b00, #f0bb54);
  --good: light-dark(#23703f, #7ed39b);
  --water: light-dark(#1483a8, #55c3e6);
}

/* Red is kept for problems, so no delivery has it. */
.milk-0 { --milk: #6fb1e4 }
.milk-1 { --milk: #f2c14e }
.milk-2 { --milk: #7cc48a }
.milk-3 { --milk: #b79be0 }
.milk-4 { --milk: #f4a261 }
.milk-5 { --milk: #ec9cc0 }
.milk-6 { --milk: #5cc6c0 }
.milk-7 { --milk: #bccb5a }
.milk-8 { --milk: #8d9bef }
.milk-9 { --milk: #cc9a72 }
.milk-10 { --milk: #a5dcf2 }
.milk-11 { --milk: #d98ae0 }
.stock-0 { --milk: #b4bfb2 }
.stock-1 { --milk: #d3c9b0 }
.stock-2 { --milk: #aeb8c4 }
.surplus { --milk: #8a8f94 }

.is-fresh { --condition: light-dark(#cfe8d2, #2b4b35) }
.is-aging { --condition: light-dark(#fadd94, #6b5216) }
.is-too_old { --condition: var(--alarm) }
.is-unwashed { --condition: repeating-linear-gradient(135deg, var(--rule) 0 3px, var(--lane) 3px 6px) }
.is-washing { --condition: var(--water) }
.is-clean { --condition: light-dark(#e8f4fa, #21333c) }
