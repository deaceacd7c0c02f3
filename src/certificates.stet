// A certificate states a place, and whether it's shared. It's changed only if it has become untrue.
import json { Json }
import ./competition { Round }
import ./results { Standing }

pub data Certificate { place: Int, joint: Bool }

// A replacement has both certificates. A poet who gains or loses theirs has just one.
pub data CertificateChange is Json {
  round: Text,
  poet: Text,
  withdrawn: Certificate?,
  issued: Certificate?,
}

pub fn certificate_change(round: Round, before: Standing, after: Standing) -> CertificateChange? {
  withdrawn = certificate(round, before)
  issued = certificate(round, after)
  if withdrawn == issued { return none }
  CertificateChange { round: round.name, poet: after.poet, withdrawn, issued }
}

fn certificate(round: Round, standing: Standing) -> Certificate? {
  :placed(placed) = standing.outcome else return none
  if placed.place > (round.certificates else round.prizes.size) { return none }
  Certificate { place: placed.place, joint: placed.tied > 1 }
}
