.tools { display: flex; gap: 2px }

.buttons { display: flex; gap: 10px }
.buttons button { flex: 1; min-height: 46px; font-size: 1.02rem; font-weight: 600 }
.link { justify-self: center; font-size: 0.88rem }
