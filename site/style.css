@import "stet/look";

@palette { color: #b3261e; gray: warm }

:root {
  --font-heading: "Iowan Old Style", "Palatino Linotype", Palatino, Georgia, "Liberation Serif", serif;
  --radius: 9px;
  --paper: light-dark(#f6f1e7, #0e0c0b);
  --well: light-dark(#ece5d6, #151312);
  --navy: #16263f;
  --cream: #fbf5e6;
  --go: #1d6b43;
  --go-ink: light-dark(#17593a, #8fdcb0);
  --go-soft: light-dark(#e2f2e7, #1b3326);
  --late-ink: light-dark(#8a4b00, #f2bf79);
}

html {
  background: var(--paper);
}

body {
  background: none;
}

h2 {
  font-family: var(--font-heading);
  letter-spacing: 0;
}

/* A barber's color, with a wash and an ink that can be read on it. */
.tint-0 { --tint: #6f6a63 }
.tint-1 { --tint: #2b5c9e }
.tint-2 { --tint: #a8481c }
.tint-3 { --tint: #1f7270 }
.tint-4 { --tint: #774a9e }
.tint-5 { --tint: #806512 }
.tint-6 { --tint: #a63a6a }

[class*="tint-"] {
  --tint-soft: light-dark(color-mix(in srgb, var(--tint) 16%, white), color-mix(in srgb, var(--tint) 38%, #191716));
  --tint-ink: light-dark(color-mix(in srgb, var(--tint) 80%, black), color-mix(in srgb, var(--tint) 30%, white));
}

[class*="tint-"] .avatar {
  flex: none;
  background: var(--tint);
  color: white;
}

/* The button for whatever the board suggests. */
button.go {
  border-color: var(--go);
  background: var(--go);
  color: white;
}

button.go:hover {
  filter: brightness(1.12);
}

/* These are extra/sortable's rows, which are the board's cards. */
.sortable-row {
  position: relative;
  gap: 0;
  overflow: hidden;
  background: light-dark(white, #262220);
  padding: 0.55rem 0.7rem 0.55rem 0.25rem;
}

.sortable-handle {
  width: 1.6rem;
  min-width: 1.6rem;
}

/* The dialogs share these. */
dialog:has(#prompt-title) {
  width: 33rem;
}

#prompt-title {
  font-size: 1.45rem;
  overflow-wrap: anywhere;
}

.options {
  display: grid;
  gap: 0.4rem;
}

.option {
  display: flex;
  align-items: center;
  gap: 0.7rem;
  padding: 0.55rem 0.8rem;
  border: 1px solid var(--border);
  border-radius: 10px;
  text-align: start;
  cursor: pointer;
}

.option:hover {
  background: var(--tint-soft);
}

.option:is(:disabled, :has(:disabled)) {
  background: none;
  opacity: 0.75;
  cursor: not-allowed;
}

.option .words {
  display: grid;
  flex: 1;
  overflow-wrap: anywhere;
}

.outcome {
  min-height: 4.2em;
  margin: 0;
  padding: 0.6rem 0.8rem;
  border-radius: 10px;
  background: var(--paper);
}

.good-news { color: var(--go-ink) }
.bad-news { color: var(--late-ink) }

.option:has(:checked) {
  border-color: var(--tint);
  background: var(--tint-soft);
}

.choice-chips {
  display: flex;
  flex-flow: row wrap;
  gap: 0.4rem;
}

/* A radio button or a checkbox that's drawn as a pill. */
.choice-chip {
  position: relative;
  display: inline-flex;
  padding: 0.4rem 0.75rem;
  border: 1px solid var(--input);
  border-radius: 999px;
  cursor: pointer;
}

.choice-chip input {
  position: absolute;
  inset: 0;
  width: 100%;
  height: 100%;
  margin: 0;
  opacity: 0;
  cursor: pointer;
}

.choice-chip:has(:checked) {
  border-color: var(--foreground);
  background: var(--foreground);
  color: var(--background);
}

.choice-chip:has(:focus-visible) {
  outline: 2px solid var(--ring);
  outline-offset: 2px;
}
