@import "stet/look";
@import "./styles/frame.css";
@import "./styles/panel.css";
@import "./styles/plan.css";
@import "./styles/joints.css";
@import "./styles/cabling.css";
@import "./styles/outputs.css";
@import "./styles/phone.css";
@import "./styles/paper.css";

@palette { color: #f59e0b; gray: cool }

:root {
  --font-size: 14px;
  --spacing: 3.5px;
  --radius: 7px;

  /* The drawings' colors. The first of each pair is for paper. */
  --backdrop: light-dark(#fff, #0a0d13);
  --boards: light-dark(#fff, #121722);
  --hairline: light-dark(#e3e6ec, #1d2534);
  --outline: light-dark(#555e6e, #46536b);
  --light: light-dark(#0b7f96, #5fe3f7);
  --steel: light-dark(#8a93a3, #6d7c98);
  --walkway: light-dark(#16a34a, #4ade80);
  --tape: light-dark(#b45309, #fbbf24);
  --fault: light-dark(#dc2626, #fb5a6b);
}
