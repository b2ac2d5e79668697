h3 { margin: 8px 0 2px; font-size: 1rem }
p { margin: 0; font-size: 0.9rem; line-height: 1.45; color: #dccdbd }

.rules { display: grid; grid-template-columns: repeat(auto-fit, minmax(15rem, 1fr)); gap: 16px 24px; margin: 16px 0 8px }
.rules section { margin: 0 }
.rules svg { display: block; width: 100%; border-radius: 8px; background: #17100e }
.term-rules { margin: 20px 0 12px }
.term-rules h2 { margin: 0 0 4px; font-size: 1.25rem }
