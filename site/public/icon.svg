<svg xmlns="http://www.w3.org/2000/svg" viewBox="0 0 32 32"><rect width="32" height="32" rx="6" fill="#1f4d3f"/><path d="M8 5h16v22H8z" fill="#fffbee"/><path d="M11 10h10M11 15h10" stroke="#1f4d3f" stroke-width="2"/><path d="M8 21h16" stroke="#b3261e" stroke-width="2" stroke-dasharray="3 1.5"/></svg>
