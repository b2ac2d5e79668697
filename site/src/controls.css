.tools { display: flex; gap: 2px }

.buttons { display: flex; gap: 10px }
.buttons > button { flex: 1; min-height: 46px; font-size: 1.02rem; font-weight: 600 }
.buttons > :is(.kept, .costs) { flex-direction: column; gap: 2px; padding: 0 4px; font-size: 0.88rem; line-height: 1.15 }
small { display: flex; align-items: center; gap: 6px; font-size: 0.8rem; font-weight: 400 }
.is-charged { color: #ff9aa9 }
.link { justify-self: center; font-size: 0.88rem }
