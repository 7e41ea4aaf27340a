// The mark of a part that can be darned.

pub view Needle() {
  <svg class="needle" viewBox="0 0 20 20" aria-hidden="true" fill="none" stroke-linecap="round">
    <circle cx="10" cy="10" r="9.4" fill="#fffaf0" stroke="#e0a12e" stroke-width="1.2"/>
    <path d="M13.4 6.6q4 3.4 1.4 5.6t-4.3 3.4" stroke="#d8433f" stroke-width="1.2"/>
    <g transform="rotate(45 10 10)" fill="#4b5563">
      <path d="M10 18.6l-1.5-13.8a1.5 2.6 0 0 1 3 0z"/>
      <ellipse cx="10" cy="5" rx=".55" ry="1.5" fill="#fffaf0"/>
    </g>
  </svg>
}
