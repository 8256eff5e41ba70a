// What a visitor sees first.
import ./controls { LanguageLink }
import ./drawings { Drawing }
import ./sign_in { SignInForm }
import ./words { say }

pub view Welcome() {
  <main class="welcome">
    <div class="pitch">
      <div class="pair">
        <Drawing kind={:window_handle} hand={:left}/>
        <Drawing kind={:window_handle} hand={:right}/>
      </div>
      <h1>{say(:app_name)}</h1>
      <p>{say(:pitch)}</p>
    </div>
    <div class="door"><SignInForm/><LanguageLink/></div>
  </main>
}
