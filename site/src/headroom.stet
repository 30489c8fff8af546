// How much room a server has, as engineers see it.
import ../../src/servers { Headroom }

pub table label(headroom: Headroom) -> Str {
  :unknown => "Not known"
  :plenty  => "Plenty"
  :tight   => "Tight"
  :full    => "Full"
}

pub view HeadroomBadge(headroom: Headroom) {
  <span
    class="badge"
    class.success={headroom is :plenty}
    class.warning={headroom is :tight}
    class.danger={headroom is :full}
  >
    {label(headroom)}
  </span>
}
