<svg xmlns="http://www.w3.org/2000/svg" viewBox="-16 -16 32 32"><circle r="16" fill="#1b1220"/><circle r="8" fill="#ff9447"/><circle r="2" fill="#1b1220"/></svg>
