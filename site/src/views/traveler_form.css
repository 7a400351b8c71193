.route-fields { display: grid; grid-template-columns: 1fr 1.7fr 1fr; gap: 0.5rem }
