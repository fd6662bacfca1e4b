.breaks {
  margin: 0;
  padding: 0 0 0 0.5rem;
  list-style: none;
}

li {
  display: flex;
  align-items: center;
  gap: 0.5rem;
  margin: 0;
  font-size: 0.9rem;
}

span {
  flex: 1;
  overflow-wrap: anywhere;
}
