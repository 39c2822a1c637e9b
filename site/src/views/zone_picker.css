.zone-picker { gap: 0.5rem 1.5rem; padding: 0.5rem 0.9rem }
label { display: flex; align-items: center; gap: 0.75rem; min-width: 0 }
strong { flex: none }
select { width: 12rem; min-width: 0 }
form { display: flex; align-items: center; gap: 0.5rem; margin: 0 }
input { width: 11rem }
