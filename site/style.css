@import "stet/look";

@palette { color: #1f3f9e; gray: warm; buttons: ink }

/* The form is printed in black, filled in with a blue pen, and corrected in red. In the dark it
   becomes its own carbon copy. */
:root {
  --desk: light-dark(#b9a888, #0d0e12);
  --paper: light-dark(#fbf7ec, #1b1d25);
  --shade: light-dark(#f1ead6, #252833);
  --print: light-dark(#23201a, #ece7da);
  --faint: light-dark(#655e4f, #a9a69d);
  --rule: light-dark(#c9bfa5, #444857);
  --pen: light-dark(#1f3f9e, #9db8ff);
  --red-pen: light-dark(#b5291c, #ff9585);
  --highlighter: light-dark(#fbefb0, #38361f);

  --font-sans: "Helvetica Neue", Helvetica, Arial, sans-serif;
  --font-heading: Georgia, "Times New Roman", serif;
  --font-typed: ui-monospace, Menlo, Consolas, "Liberation Mono", monospace;
  --radius: 3px;
  --margin: 0.875rem;
  --tick-width: 3rem;
  --fee-width: 4.25rem;
  --margin-line: 3px double color-mix(in srgb, var(--red-pen) 45%, transparent);
}

@media print {
  :root {
    color-scheme: light;
    --desk: white;
    --paper: white;
    --highlighter: white;
  }
}

html, body {
  background: var(--desk);
  color: var(--print);
}

/* Two quick taps are two listeners, and not a zoom. */
button { touch-action: manipulation }

:where(.paper) button:not(.plain, .link, .primary, .danger, [role], table *, .toast *) {
  border: 1px solid var(--print);
  background: var(--paper);
}

/* The small capitals that label each box on the form. */
.caption {
  color: var(--faint);
  font: 700 0.6875rem/1.3 var(--font-sans);
  letter-spacing: 0.09em;
  text-transform: uppercase;
}

.typed {
  font-family: var(--font-typed);
  font-variant-ligatures: none;
  overflow-wrap: anywhere;
}

input.typed, select { background-color: light-dark(#fffdf7, #14161c); color: var(--pen) }
input.typed:placeholder-shown { font-family: var(--font-sans) }
.problem { color: var(--red-pen); font-weight: 700 }

.hint {
  margin: 0;
  padding: 0.875rem var(--margin);
  color: var(--faint);
  font: italic 1rem/1.4 var(--font-heading);
}

.part-title {
  margin: 0;
  padding: 0.3rem var(--margin);
  background: var(--print);
  color: var(--paper);
}

/* A price in the margin, and the dotted line that waits for one. */
.price, .blank {
  min-width: 3rem;
  border-bottom: 1px dotted var(--faint);
  font-size: 0.875rem;
  text-align: center;
}

.price { color: var(--pen); font-weight: 700 }
.blank { color: var(--faint); font-style: italic }

.stamp {
  display: inline-block;
  padding: 0.1rem 0.25rem;
  border: 2px solid;
  border-radius: 3px;
  color: var(--red-pen);
  font: 800 0.6875rem/1.2 var(--font-sans);
  letter-spacing: 0.08em;
  text-transform: uppercase;
  rotate: -7deg;
}

/* A slip stops short of the foot's controls, or a second tap on Save would land on Undo. */
dialog.slip {
  width: calc(100% - 1rem);
  max-width: 30rem;
  max-height: calc(100dvh - 4rem);
  margin: auto auto 3.5rem;
  padding: 1rem var(--margin);
  border: 4px double var(--print);
  border-radius: 0;
  background: var(--paper);
  color: var(--print);
}

.slip h2 { margin: 0 0 0.5rem }

.slip-name {
  margin: 0;
  color: var(--print);
  font-size: 1.25rem;
  font-weight: 700;
}

.slip :is(button, select, input:not([type=radio])) { min-height: 3rem; font-size: 1rem }
.slip footer button { flex: 1 }

.slip .link {
  justify-self: start;
  align-self: start;
  margin: 0;
  font-size: 0.875rem;
}

.slip-name + form { margin-top: 1rem }
.slip .link + form { margin-top: 0 }
.slip small { overflow-wrap: anywhere }

/* With the keyboard up, a slip closes ranks so that its buttons stay in view. */
@media (max-height: 32rem) {
  dialog.slip { padding-block: 0.5rem }
  .slip h2, .slip .aside { display: none }
  .slip form { gap: 0.25rem }
  .slip small { margin-top: 0 }
  .slip footer { margin: 0; padding: 0.25rem 0 0; border: 0 }
}

dialog.confirm { background: var(--paper); overflow-wrap: anywhere }

.more-menu { --popover: var(--paper); border: 1px solid var(--print) }
.more-menu button { font-size: 1rem }

/* A toast mustn't cover the foot's controls. */
.toasts { --toasts-inset: 1rem 1rem auto auto }
