.builder { display: grid; gap: 14px }
ul { display: grid; grid-template-columns: repeat(auto-fill, minmax(min(280px, 100%), 1fr)); gap: 8px; margin: 6px 0 0; padding: 0; list-style: none }

li {
  display: grid;
  grid-template-columns: 48px 1fr auto;
  align-items: center;
  gap: 10px;
  margin: 0;
  padding: 7px 10px 7px 7px;
  border: 1px solid var(--rule);
  border-radius: 8px;
}

li.built { background: var(--paper) }
small { display: block; color: var(--muted-foreground); font-size: 12px; line-height: 1.3 }
.needs { max-width: 6em; text-align: right }
.emblem { --night: 0%; display: grid; place-items: center; height: 48px; border-radius: 6px; background: #cfe3ec; color: #1f5c54; font-size: 20px }
