@import "stet/look";
@import "./layout.css";

@palette { color: #ffc857 }

/* It's always night in the hall. */
:root.dark {
  --background: #0c0a1c;
  --card: #17142f;
  --popover: #1a1636;
  --muted: #1f1b3d;
  --secondary: #29244c;
  --accent: #322c5a;
  --selected: #372f66;
  --border: #2e2955;
  --foreground: #f1ecff;
  --muted-foreground: #b3abd6;
  --font-heading: "Iowan Old Style", "Palatino Linotype", Palatino, Georgia, serif;
  --font-size: 15px;
  --radius: 10px;
}

.app {
  min-height: 100dvh;
  background: radial-gradient(circle at 50% 50%, #1b1640, var(--background) 70%);
}

.app > header {
  display: flex;
  align-items: center;
  gap: 0.25rem;
}

h1,
h2 {
  font-family: var(--font-heading);
  letter-spacing: 0;
}

h1 {
  margin: 0 auto 0 0;
  font-style: italic;
  font-weight: 500;
  color: #ffe2a8;
}

.eyebrow {
  font-size: 0.75rem;
  letter-spacing: 0.12em;
  text-transform: uppercase;
  color: var(--muted-foreground);
}

/* The controls under the hall. */
.bar {
  display: flex;
  flex-wrap: wrap;
  align-items: center;
  place-content: safe center;
  gap: 0.5rem;
  min-height: var(--bar);
}

/* The height that's kept for them, which the layouts take from the hall's. */
main {
  --bar: 3.5rem;
}

/* Here the hall is too narrow for them to fit in one row. */
@media (width < 78rem), (height < 47rem) {
  main {
    --bar: 5rem;
  }
}

/* Buttons for fingers are larger. */
@media (pointer: coarse) {
  main {
    --bar: 6rem;
  }
}

.panel {
  display: flex;
  flex-direction: column;
  gap: 0.75rem;
  max-height: 38rem;
  padding: 1rem;
  overflow-y: auto;
  border: 1px solid var(--border);
  border-radius: 1rem;
  background: #17142fcc;
}

.panel h2 {
  margin: 0;
  font-size: 1.3rem;
  font-weight: 500;
}

.panel > p {
  margin: 0;
  font-size: 0.93rem;
}

dialog > header {
  display: flex;
  align-items: center;
  justify-content: space-between;
}

dialog h2 {
  margin: 0;
  font-size: 1.5rem;
  font-weight: 500;
}
