// A member's role. Each includes the ones below it.
pub const contributor = 0
pub const curator = 1  // the least that makes a caller `Staff`
pub const admin = 2    // also appoints and dismisses curators
