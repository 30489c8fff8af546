// How much room a server has, as engineers see it.
import icons { Icon }
import ../../src/servers { Details, Headroom }

pub table label(headroom: Headroom) -> Str {
  :unknown => "Not known"
  :plenty  => "Plenty"
  :tight   => "Tight"
  :full    => "Full"
}

pub view HeadroomBadge(headroom: Headroom) {
  <span
    class="badge"
    class.success={headroom is :plenty}
    class.warning={headroom is :tight}
    class.danger={headroom is :full}
  >
    {label(headroom)}
  </span>
}

pub view CapacityNote(details: Details) {
  <div class="capacity-note">
    <div class="row">
      <Icon name={icons.lock}/>
      <strong>"Engineers only"</strong>
      <span class="end"><HeadroomBadge headroom={details.headroom}/></span>
    </div>
    <p class="typed">
      if details.note.is_blank() { "There's no capacity note." } else { "{details.note}" }
    </p>
  </div>
}
