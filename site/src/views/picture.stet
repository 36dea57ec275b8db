import ../paint/art
import ../rules/things { Cause }

pub view Picture(cause: Cause) {
  <svg class="picture" viewBox="-10.5 -10.5 21 21" aria-hidden="true">
    for i, shape in art.of(cause) key i {
      <path d={shape.path} fill={shape.color} fill-rule="evenodd"/>
    }
  </svg>
}
