// The scale ends here, unless the bottle holds more.
const usual_capacity = 180

const floor = 112.0
const full_height = 66.0

pub view BottlePicture(number: Int, ml: Int, made_ml: Int) {
  height = full_height * F64(ml) / F64(max(made_ml, usual_capacity))

  <svg class="bottle-picture" viewBox="0 0 60 120" aria-hidden="true">
    <path class="teat" d="M18 26q1-7 7-10V8a5 5 0 0 1 10 0v8q6 3 7 10z"/>
    <rect class="glass" x="7" y="36" width="46" height="80" rx="11"/>
    <rect class="milk" x="11" y={floor - height} width="38" height={height} rx="7"/>
    <rect class="collar" x="11" y="25" width="38" height="13" rx="4"/>
    <circle class="tag" cx="30" cy="76" r="14"/>
    <text x="30" y="82">"{number}"</text>
  </svg>
}
