// A target's picture and name, as an item in a list that has the class "pills".
import icons { Icon }
import ../../share/sky { Target }
import ./target_art { TargetArt }

pub type Mark = plain | hoped | seen | hidden

pub view TargetPill(target: Target, mark: Mark = :plain) {
  <li
    class="pill"
    class.hoped={mark is :hoped}
    class.seen={mark is :seen}
    class.faded={mark is :hidden}
  >
    <TargetArt target={target}/>
    {target.name}
    match mark {
      :plain => {}
      :hoped => <span class="sr-only">" (planned)"</span>
      :seen => {
        <Icon name={icons.check}/>
        <span class="sr-only">" (seen)"</span>
      }
      :hidden => {
        <Icon name={icons.cloud}/>
        <span class="sr-only">" (not seen)"</span>
      }
    }
  </li>
}
