// How to play.
import ../../share/chemistry { Color }
import ./glassware { Tube, tint_class }

table meaning(color: Color) -> Str {
  :pink   => "The total is below zero"
  :purple => "You cancel out exactly"
  :green  => "The total is above zero"
}

pub view HowToPlay() { <div class="columns how-to-play"><Steps/><ColorKey/></div> }

pub view ColorKey() {
  <ul class="key">
    for color in Color.all {
      <li class={tint_class(color)}>
        <Tube color={color}/>
        <strong class="tinted">{color.name}</strong>
        <small class="muted">{meaning(color)}</small>
      </li>
    }
  </ul>
}

pub view Steps() {
  <ol class="steps">
    <li>
      <strong>"Get a jar."</strong>
      " Its strength is somewhere from −5, a sour acid, to +5, a base. Nobody knows it, not even you."
    </li>
    <li>
      <strong>"Test, for four rounds."</strong>
      " Each round, you may agree with one player to mix samples in cabbage juice. Only you two see the color."
    </li>
    <li>
      <strong>"Tell the truth, or don't."</strong>
      " Report any color you like. A fib can keep a good partner for yourself."
    </li>
    <li>
      <strong>"Whisper, and trade tips."</strong>
      " Whisper to anyone but a bot, and it stays between you two for good. You can also tip someone off with a color for one of your tests, true or not. A tip is private until the reveal, when everyone sees it and whether it was false."
    </li>
    <li>
      <strong>"Pair off for good."</strong>
      " Then the jars are revealed, and the pair whose total is closest to zero wins."
    </li>
  </ol>
}
