.chairs {
  margin: 0;
  padding: var(--axis-height) 0 0;
  list-style: none;
}

li {
  display: flex;
  align-items: center;
  gap: 0.6rem;
  height: var(--lane-height);
  margin: 0;
  padding-inline: 1rem 0.75rem;
  border-top: 1px solid var(--border);
}

.about {
  display: grid;
  flex: 1;
  min-width: 0;
  line-height: 1.2;
}

.about > *,
.next span {
  overflow: hidden;
  text-overflow: ellipsis;
}

.about b {
  white-space: nowrap;
}

.doing {
  max-height: 2.4em;
  color: var(--muted-foreground);
}

/* A long name is cut short, here and on the button, so that how early they are still shows. */
.about.early {
  min-width: 7.5rem;
}

.early + .next {
  flex-shrink: 1;
  min-width: 0;
}

.who {
  display: inline-block;
  max-width: 100%;
  overflow: hidden;
  text-overflow: ellipsis;
  vertical-align: bottom;
}

.early .doing span {
  white-space: nowrap;
}

.next {
  max-width: 8.5rem;
  white-space: nowrap;
}

@media (max-width: 46rem) {
  .chairs {
    padding-top: 0;
    border-bottom: 1px solid var(--border);
  }

  li:first-child {
    border-top: 0;
  }
}
