@import "stet/look";

@palette { color: #b8352c; gray: neutral }

:root {
  --radius: 10px;
  --font-heading: "Iowan Old Style", "Palatino Linotype", Palatino, Georgia, serif;
  --paper: light-dark(#f7f1e5, #191a21);
  --card: light-dark(#fffdf8, #23252e);
  --border: light-dark(#e2d8c4, #383b48);
  --played: light-dark(#17713f, #62cf8e);
  --missed: light-dark(#b81d3c, #ff8298);
  --grid-line: light-dark(#3b2a1014, #ffffff12);
}

/* The controls stay at the top of the window, and mustn't cover what has the focus. */
html { scroll-padding-top: 4rem }
@media (62rem <= width < 80rem) { html { scroll-padding-top: 6rem } }
body { background: var(--paper) }

.paint-red { --paint: light-dark(#cf4335, #e8695a); --on-paint: light-dark(#fff, #2a0c08) }
.paint-gold { --paint: #eaa92f; --on-paint: #3d2800 }
.paint-green { --paint: light-dark(#1f8370, #45b59d); --on-paint: light-dark(#fff, #04241d) }
.paint-blue { --paint: light-dark(#4a68c4, #829cf0); --on-paint: light-dark(#fff, #0d173a) }

.page { max-width: 80rem; margin: 0 auto; padding: 0 clamp(0.75rem, 2vw, 1.5rem) 3rem }
main > section { margin-top: 1.125rem }

.masthead {
  display: flex;
  flex-wrap: wrap;
  align-items: center;
  justify-content: space-between;
  gap: 0.25rem 1rem;
  padding: 0.625rem 0;
}

.masthead hgroup { display: flex; flex-wrap: wrap; align-items: baseline; gap: 0 0.875rem }
.masthead p { margin: 0; color: var(--muted-foreground); font-size: inherit }
h1 { margin: 0; font-size: clamp(1.25rem, 4vw, 1.625rem) }
h1 span { color: var(--primary-text); font-style: italic; font-weight: 400 }
.toolbar { display: flex; flex-wrap: wrap; align-items: center; gap: 0.125rem }

/* A notice may have a link on a line of its own, which has no spaces to wrap at. */
.toast { overflow-wrap: anywhere; white-space: pre-line }
.toast button:empty { display: none }

section > header {
  display: flex;
  flex-wrap: wrap;
  align-items: baseline;
  gap: 0.125rem 0.75rem;
  margin-bottom: 0.5rem;
}

section > header > * { margin: 0 }
h2 { font-family: var(--font-heading); font-size: 1.25rem }
