// What a visitor sees: what the app is for, and the form to sign in with.
import ./sign_in { SignInForm }

pub view Welcome() {
  <main class="welcome">
    <div class="pitch">
      <p class="name">"The Message Drill"</p>
      <svg viewBox="0 0 400 90" aria-hidden="true">
        <path d="M0 45h62l4-3 4 6 4-5 4 2h22l4-10 5 21 5-17 5 11 5-7 4 2h18l5-22 6 56 6-75 6 80 6-66 6 48 6-37 6 27 6-20 6 15 6-10 6 7 6-5 6 3 6-2 6 1h159"/>
      </svg>
      <p class="lead">
        "Somebody knew the station was down. Who needed to, and when did they find out?"
      </p>
      <ol>
        <li><b>"A controller plants facts,"</b>" each with one person on the shift."</li>
        <li><b>"You message each other,"</b>" and tick the facts that you pass on."</li>
        <li><b>"Everyone sees the routes"</b>" afterward, and where each fact got stuck."</li>
      </ol>
    </div>
    <SignInForm/>
  </main>
}
