.choices {
  display: grid;
  grid-template-columns: repeat(auto-fill, minmax(7.75rem, 1fr));
  align-items: start;
  gap: 0.6rem;
}

.size { grid-column: span 2 }
.drawings, .gaps { display: flex; flex-wrap: wrap; gap: 0.6rem 1.25rem }
.gaps p { flex: 1 1 18rem }
.row { gap: 0.75rem }
.badge { font-size: 0.875rem }
