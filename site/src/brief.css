.brief { margin: 0 }
h2 { margin: 0 0 2px; font-size: 1.45rem; color: var(--chalk) }
p { margin: 0; font-size: 0.92rem; line-height: 1.4; color: #cdbdad }
small { font: 400 0.8rem var(--font-sans); color: var(--warm); white-space: nowrap }
h2 small { float: right; line-height: 2.4 }
.heading { display: flex; flex-wrap: wrap; align-items: center; justify-content: space-between; gap: 0 6px; margin-bottom: 2px }

@media (max-width: 899px) {
  h2 { font-size: 1.2rem }
  p { font-size: 0.85rem; line-height: 1.3 }
}
