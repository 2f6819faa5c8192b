<svg xmlns="http://www.w3.org/2000/svg" viewBox="0 0 32 32"><rect x="1" y="7" width="27" height="18" rx="4" fill="#0f6b66"/><rect x="28" y="13" width="3" height="6" rx="1" fill="#0f6b66"/><path d="M16 9l-6 8h4l-1 6 6-8h-4z" fill="#fff"/></svg>
