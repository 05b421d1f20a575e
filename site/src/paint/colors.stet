// The colors that more than one picture uses. style.css has the same gold, for the panels.
pub const gold = "#ffc94d"

// These are for the paper charts.
pub const paper_color = "#f4ecd8"
pub const ink = "#24384a"
pub const red_ink = "#b8402a"
pub const ice_white = "#f0fbff"
pub const ice_blue = "#14608f"
pub const faint_ice_blue = "rgb(20 96 143 / 0.55)"
pub const shelf_white = "#fbfaf4"
