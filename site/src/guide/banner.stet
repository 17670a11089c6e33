// The large card that says what to do now. Its children are its buttons.
pub view Banner(place: Str, title: Str, detail: Str, children: view(), ...div) {
  <div class="banner" ...>
    <div role="status">
      <p class="place">{place}</p>
      <h2>{title}</h2>
      <p class="detail">{detail}</p>
    </div>
    children()
  </div>
}
