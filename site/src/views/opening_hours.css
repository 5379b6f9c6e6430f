.opening-hours { display: flex; gap: 1rem; }

label { display: flex; align-items: center; gap: 0.5rem; }
select { width: auto; }
