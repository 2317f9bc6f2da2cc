.portrait {
  flex: none;
  width: var(--portrait, 2.75rem);
  height: var(--portrait, 2.75rem);
  border-radius: 50%;
  background: #fffaf0;
}
