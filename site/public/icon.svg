<svg xmlns="http://www.w3.org/2000/svg" viewBox="0 0 32 32"><path d="M2 31V14a14 13 0 0 1 28 0v17z" fill="#a8512f"/><path d="M7 28V15a9 8 0 0 1 18 0v13z" fill="#ffb347"/><path d="M13 28c-5-4-2-8 1-10v-4h4v4c3 2 6 6 1 10z" fill="#1d3f9c"/></svg>
