// A certificate states a place, and whether it's shared. It's changed only if it has become untrue.
import json { Json }
import ./competition { Round }
import ./results { Standing }

pub data Certificate { place: Int, joint: Bool }

// A replacement has both certificates. A poet who gains or loses theirs has just one.
pub data CertificateChange is Json {
  round: Text,
  poet: Text,
  withdrawn: Certificate?,
  issued: Certificate?,
}

pub fn certificate_change(round: Round, before: Standing, after: Standing) -> CertificateChange? {
  claim (result is none) == (true_certificate(round, before) == true_certificate(round, after))
  claim if result is some(change) {
    change.round == round.name and replaces_rightly(change, round, before, after)
  }

  withdrawn = certificate(round, before)
  issued = certificate(round, after)
  if withdrawn == issued { return none }
  CertificateChange { round: round.name, poet: after.poet, withdrawn, issued }
}

fn certificate(round: Round, standing: Standing) -> Certificate? {
  :placed(placed) = standing.outcome else return none
  if placed.place > (round.certificates else round.prizes.size) { return none }
  Certificate { place: placed.place, joint: placed.tied > 1 }
}

// The certificate that a poet with this standing should have, if any.
pub spec fn true_certificate(round: Round, standing: Standing) -> Certificate? {
  last_place = if round.certificates is some(places) { places } else { round.prizes.size }
  match standing.outcome {
    :placed(placed) if placed.place <= last_place => Certificate {
      place: placed.place,
      joint: placed.tied >= 2,
    }
    else => none
  }
}

pub spec fn replaces_rightly(
  change: CertificateChange,
  round: Round,
  before: Standing,
  after: Standing,
) -> Bool {
  change.poet == after.poet
    and change.withdrawn == true_certificate(round, before)
    and change.issued == true_certificate(round, after)
}
