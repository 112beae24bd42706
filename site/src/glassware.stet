// The drawings of jars and test tubes. They're decoration, so words always say the same.
import ../../share/chemistry { Color, color_of, signed }

// While its strength is hidden, a jar's liquid is clear.
pub view Jar(strength: Int? = none, ...svg) {
  live tint = strength.map(color_of)

  <svg class="jar {tint_class(@tint)}" viewBox="0 0 60 72" aria-hidden="true" ...>
    <JarShape label={strength.map(signed) else "?"}/>
  </svg>
}

// This is 60 by 72, for use inside a larger drawing.
pub view JarShape(label: Str) {
  <path class="glass" d="M15 12v5c-5 2-8 6-8 11v32q0 10 10 10h26q10 0 10-10V28c0-5-3-9-8-11v-5z"/>
  <path class="liquid" d="M10 30q10-4 20 0t20 0v30q0 7-7 7H17q-7 0-7-7z"/>
  <rect class="lid" x="12" y="3" width="36" height="10" rx="3"/>
  <rect class="label" x="16" y="38" width="28" height="21" rx="4"/>
  <text class="label-text" x="30" y="54">{label}</text>
}

pub view Tube(color: Color?, ...svg) {
  <svg class="tube {tint_class(color)}" viewBox="0 0 44 120" aria-hidden="true" ...>
    <path class="glass" d="M8 7v96a14 14 0 0 0 28 0V7z"/>
    <path class="liquid" d="M11 42q5.5-3 11 0t11 0v61a11 11 0 0 1-22 0z"/>
    if color is not none {
      <circle class="bubble" cx="18" cy="96" r="2.5"/>
      <circle class="bubble" cx="27" cy="80" r="2"/>
      <circle class="bubble" cx="20" cy="64" r="1.5"/>
    }
    <rect class="rim" x="4" y="3" width="36" height="6" rx="3"/>
  </svg>
}

// The class that sets --tint and --tint-text in style.css.
pub table tint_class(color: Color?) -> Literal {
  some(:pink)   => "tint-pink"
  some(:purple) => "tint-purple"
  some(:green)  => "tint-green"
  none          => "tint-clear"
}
