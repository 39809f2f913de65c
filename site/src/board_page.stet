// The readiness board.
import ./layout { Shell }

view BoardPage() at "/" in Shell {
  <main class="flow"><p class="empty">"No jobs are waiting to be printed."</p></main>
}
