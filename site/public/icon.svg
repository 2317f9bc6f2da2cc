<svg xmlns="http://www.w3.org/2000/svg" viewBox="0 0 32 32">
  <rect width="32" height="32" rx="7" fill="#161d44"/>
  <path d="M16 9L1 3v12zM16 9l15-6v12z" fill="#f2b92f"/>
  <path d="M11 30l2-18h6l2 18z" fill="#fbf6ea"/>
  <path d="M11.7 24l.6-6h7.400l.6 6zM12 7l4-4 4 4z" fill="#c8483a"/>
  <path d="M13.5 7h5v5h-5z" fill="#ffe27a"/>
</svg>
