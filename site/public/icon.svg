<svg xmlns="http://www.w3.org/2000/svg" viewBox="0 0 64 64"><rect width="64" height="64" rx="12" fill="#0b3c49"/><path d="M7 28q17-21 38-3l12-9-4 12 4 12-12-9Q24 49 7 28" fill="#f3d9a4"/><path d="M8 56v-8m12 8v-5m12 5v-8m12 8v-5m12 5v-8" stroke="#f3d9a4" stroke-width="2"/></svg>
