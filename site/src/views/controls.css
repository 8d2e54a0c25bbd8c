.controls { display: flex; gap: .5rem }
button { flex: auto }
