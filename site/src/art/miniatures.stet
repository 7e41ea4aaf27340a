// The little things in the doll's house.
import ../rules/room { RoomName }

// Each room's furniture in silhouette, standing on the bottom of a picture that's 120 by 60.
table silhouette(room: RoomName) -> Str {
  :attic    => "M4 60V42q0-10 10-10h30q10 0 10 10v18zM25 42v8h8v-8zM60 60V38h26v22zM64 36V22h18v14zM92 44V28a12 12 0 0 1 24 0v16zM95 30v11h8V30zM105 30v11h8V30zM95 28h8v-9q-8 1-8 9zM105 19v9h8q0-8-8-9z"
  :stairs   => "M20 60V20h20v10h20v10h20v10h20v10zM24 0l78 36v14h-3V38L71 25v15h-3V24L51 16v14h-3V14L31 6v14h-3V5l-5-2z"
  :library  => "M60 60V2h56v58zM64 6v22h6V10h5v18h2V12h6v16h2V9h5v19h8l-5-16l5-2l6 18h8V6zM64 32v24h8V38h5v18h2V36h6v20h10V39h5v17h2V36h6v20h4V32zM14 60q-3-9 1-14v-8l6 4h5l6-4v5q22-6 22 17z"
  :bathroom => "M20 28h96v5h-4q-1 18-16 21l3 6h-6l-3-5H46l-3 5h-6l3-6q-15-3-16-21h-4zM104 28V14q0-5-5-5t-5 5v2h-3v-2q0-8 8-8t8 8v14zM40 21a5 5 0 1 0 0-.1zM56 12a4 4 0 1 0 0-.1zM68 22a3 3 0 1 0 0-.1z"
  :laundry  => "M4 4h112v2H4zM14 6h26l8 9l-6 5l-4-4v18H16V16l-4 4l-6-5zM56 6h8v18l-10 6l-4-6l6-4zM74 60V20h40v40zM82 43a12 12 0 1 0 0-.1zM78 24v3h14v-3zM24 60l-4-16h38l-4 16z"
  :nursery  => "M24 60V32h5v10q20-14 54-8v8h3v-6q0-5 6-5h12q6 0 6 6V18h6v42h-6v-7H29v7zM62 2a11 11 0 1 0 10 16a9 9 0 0 1-10-16zM2 60V48h12v12z"
}

pub view Furnishing(room: RoomName) {
  <svg class="furnishing" viewBox="0 0 120 60" preserveAspectRatio="xMaxYMax" aria-hidden="true">
    <path d={silhouette(room)} fill-rule="evenodd"/>
  </svg>
}

// A cotton reel with its number on it. Its thread takes the color of the text around it.
pub view Spool(number: Int) {
  <svg class="spool" viewBox="-26 -53 52 56" aria-hidden="true">
    <g class="inked">
      <rect x="-16" y="-43" width="32" height="36" fill="currentColor"/>
      <path d="M-22-50h44l-4 8h-36zM-22 0h44l-4-8h-36z" fill="#e3bd84"/>
    </g>
    <text y="-16" text-anchor="middle" font-size="26" font-weight="bold" fill="#2e1b16">
      "{number}"
    </text>
  </svg>
}
