.fit { font-size: 1rem }

/* Above the buttons, it's in view when they are. Its room is kept, so that they don't move. */
.nothing-new {
  min-height: 2lh;
  margin: -0.625rem 0;
  align-content: center;
  color: var(--missed);
  font-size: 0.8125rem;
  line-height: 1.2;
}
