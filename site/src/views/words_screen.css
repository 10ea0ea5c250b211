.stats { display: grid; grid-template-columns: repeat(3, minmax(0, 1fr)); gap: 1rem; margin-block: 0 1rem }
.words { padding: 1rem; border: 1px solid var(--border); border-radius: var(--radius); background: var(--background) }
.meetings { display: flex; flex-wrap: wrap; gap: 2px }

.meetings span {
  min-width: 1.25rem;
  border: 1px solid var(--border);
  border-radius: 4px;
  color: var(--muted-foreground);
  font-size: 0.65rem;
  line-height: 1.15rem;
  text-align: center;
}

.meetings .untaught { visibility: hidden }
.meetings .met { border-color: var(--primary); background: var(--primary); color: var(--primary-foreground) }
