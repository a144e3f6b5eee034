// A sold chair and its owner, at their ease.
import ../rules/chair { Chair }
import ../rules/customers { Customer }
import ../rules/posture { Pose }
import ../rules/skeleton { Skeleton }
import ./camera { Camera }
import ./furniture { Figure, Shadow }
import ./people { Sitter }

const photographer = Camera { turn: -28.0 }

// How far above the floor a picture has to reach, to take in a sitter's hat and a chair's antlers.
pub fn headroom(chair: Chair, sitter: Customer) -> Int {
  chair.frame.seat_height() + max(sitter.height * 7 / 2 + 330, chair.frame.back_height() + 320)
}

pub view Keepsake(chair: Chair, owner: Customer) {
  live top = headroom(chair, owner)

  <svg
    class="keepsake"
    viewBox="-750 {-@top} 1500 {@top + 260}"
    role="img"
    aria-label="{owner.name} sitting on {chair.name}"
  >
    <Shadow frame={chair.frame}/>
    <Figure skeleton={Skeleton(chair.frame)} camera={photographer} shine={chair.shine} mood={:fond}>
      <Sitter
        customer={owner}
        pose={Pose(owner, chair.frame, 1.0)}
        camera={photographer}
        expression={:delighted}
      />
    </Figure>
  </svg>
}
