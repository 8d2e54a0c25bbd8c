// Confetti falls behind a cheerful medley, and rain behind a heartbroken one.
import ../rules/jukebox { Patron }

const flakes = 48

pub view Weather(winner: Patron) {
  <div class="weather" class.rain={winner == :misty} aria-hidden="true">
    // Multiplying by a few primes scatters the flakes well enough.
    for i in 0..flakes {
      <i style.left="{i * 37 % 100}%" style.animation-delay="{-(i * i * 613 % 5000)}ms"></i>
    }
  </div>
}
