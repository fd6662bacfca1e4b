.week {
  display: grid;
  grid-template-columns: repeat(auto-fill, minmax(min(100%, 16rem), 1fr));
  gap: 0.75rem 1.5rem;
}

.day {
  display: grid;
  grid-template-columns: minmax(0, 1fr) auto minmax(0, 1fr);
  align-items: center;
  gap: 0.2rem 0.4rem;
}

.day > b {
  grid-column: 1 / -1;
  line-height: 1.6rem;
}

input {
  width: 100%;
  padding-inline: 0.4rem;
}
