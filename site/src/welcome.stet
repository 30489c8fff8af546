// What a visitor sees: what the desk is for, beside the form to sign in.
import icons { Icon }
import router
import ./sign_in { SignInForm }

pub view Welcome() {
  <main class="welcome">
    <div class="stack pitch">
      <p class="name"><Icon name={icons.scale}/>"A Fairer Server for Us"</p>
      <h1>"Nobody should be the one who always lags."</h1>
      <ol>
        <li>"You and your friends each type in the delays that the game shows you."</li>
        <li>
          "You see the server where the worst-connected of you does best, and who would gain or lose."
        </li>
        <li>
          "An engineer offers a move, and it goes ahead only if everyone it slows down agrees."
        </li>
      </ol>
    </div>
    <div class="stack entrance">
      if router.segments().first() == "join" {
        <p class="alert primary sign-in">
          "You've been invited to a group. Sign in or create an account to join it."
        </p>
      }
      <SignInForm/>
    </div>
  </main>
}
