p { margin: 0 }
.question { font-weight: 600 }
textarea { width: 100%; min-height: 60px }
.row { --gap: 8px }

blockquote {
  margin: 0;
  padding: 8px 12px;
  border: 0;
  border-radius: var(--radius);
  background: var(--muted);
  color: var(--foreground);
  white-space: pre-line;
  overflow-wrap: anywhere;
}

blockquote small { color: var(--muted-foreground) }
