// A fish that fills its width from snout to tail, in the colour of the text around it.
pub view Fish(...svg) {
  <svg class="fish" viewBox="0 0 100 44" aria-hidden="true" ...>
    <path
      fill="currentColor"
      fill-rule="evenodd"
      d="M0 25C7 14 18 8 30 7L35 1C48 0 62 5 69 12L67 15L81 20L100 7Q93 23 100 39L81 27L67 32L68 39L55 36L42 38L42 44L32 38C18 37 7 33 0 25ZM11 21a2.3 2.3 0 1 0 4.6 0a2.3 2.3 0 1 0-4.6 0ZM23 14Q29 23 22 32Q32 23 23 14Z"
    />
  </svg>
}
