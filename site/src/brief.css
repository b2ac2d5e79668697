.brief { margin: 0 }
h2 { margin: 0 0 2px; font-size: 1.45rem; color: var(--chalk) }
p { margin: 0; font-size: 0.92rem; line-height: 1.4; color: #cdbdad }
small { float: right; font: 400 0.8rem / 2.4 var(--font-sans); color: var(--warm) }

@media (max-width: 899px) {
  h2 { font-size: 1.2rem }
  p { font-size: 0.85rem }
}
