.bar {
  gap: 0.25rem 1.25rem;
}

.mode {
  flex: 1 1 14rem;
  margin: 0;
  padding: 0;
}

p {
  margin: 0;
  font-size: 0.93rem;
  line-height: 1.25;
  text-align: center;
}

.player {
  display: flex;
  align-items: center;
  gap: 0.75rem;
}

.player input {
  flex: 1;
  min-width: 0;
}
