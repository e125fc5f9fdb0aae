<svg xmlns="http://www.w3.org/2000/svg" viewBox="0 0 32 32"><path fill="#4a82cc" d="M11 3q5 6 10 0l10 7-4 6-3-2v15H8V14l-3 2-4-6z"/></svg>
