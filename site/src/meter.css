.meter { display: grid; grid-template-columns: 4.6rem 1fr; align-items: end; gap: 12px }
p { margin: 0; font-size: 0.74rem; line-height: 1.1; color: #b9a898; white-space: nowrap }
b { display: block; font: 700 1.8rem / 1.1 var(--font-sans); color: var(--chalk) }

.track { position: relative; height: 10px; margin-bottom: 2px; border-radius: 5px; background: #ffffff1a }
.fill { height: 100%; border-radius: 5px; background: linear-gradient(90deg, #d9642b, var(--warm)); transition: width 0.3s }

.spoiled { position: absolute; bottom: 15px; font-size: 0.78rem; font-weight: 600; color: #ff9aa9 }

.goal { position: absolute; bottom: 15px; translate: -50%; font-size: 0.78rem; line-height: 1.1; text-align: center; white-space: nowrap; color: #a8978a }
.goal::after { content: ""; position: absolute; left: 50%; top: 100%; width: 2px; height: 15px; background: currentColor }
.is-reached { color: var(--warm) }
small { display: block; font-size: 0.7rem; color: inherit }
