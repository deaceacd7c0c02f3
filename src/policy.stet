// How the academy treats poets who did nothing wrong. It has no defaults, since each choice decides
// who keeps money.
import json { Json }

pub data Policy is Json { later_results: LaterResults }

// What becomes of an innocent poet's result in a round that they no longer qualify for.
pub type LaterResults = stand | struck
