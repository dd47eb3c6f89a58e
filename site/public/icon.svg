<svg xmlns="http://www.w3.org/2000/svg" viewBox="0 0 32 32"><path d="M6 9Q10 1 18 3t11 12q1 10-9 13T4 24Q1 18 6 9" fill="#23a683"/><path d="M9 12q3-6 9-5" fill="none" stroke="#e6fff6" stroke-width="3" stroke-linecap="round"/></svg>
