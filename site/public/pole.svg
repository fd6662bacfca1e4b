<svg xmlns="http://www.w3.org/2000/svg" viewBox="0 0 32 32">
  <rect width="32" height="32" rx="7" fill="#16263f"/>
  <path d="M10 6h12v20H10z" fill="#fff"/>
  <path d="M10 12l12-6v4l-12 6zM10 26l12-6v4l-4 2z" fill="#d2382e"/>
  <path d="M10 19l12-6v4l-12 6z" fill="#3d72c4"/>
  <path d="M9 3h14v4H9zM9 25h14v4H9z" fill="#d8b765"/>
</svg>
