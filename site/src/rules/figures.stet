// The designs. Each lists its strokes in a good order for its courtyard, which the gardener
// follows.
import ./design { Stroke, arc, curve, lines }
import ./vector { at }

pub fn circle() -> List<Stroke> { [arc(at(500.0, 360.0), 215.0, 115.0, 450.0)] }

pub fn fish() -> List<Stroke> {
  [
    curve([(810, 230), (780, 350), (810, 470)]),
    curve([(810, 230), (660, 390), (490, 495), (300, 480), (160, 350)]),
    curve([(810, 470), (660, 310), (490, 205), (300, 220), (160, 350)]),
    curve([(385, 280), (410, 350), (385, 420)]),
    lines([(280, 330), (284, 330)]),
  ]
}

pub fn tea() -> List<Stroke> {
  [
    curve([(240, 600), (460, 635), (680, 600)]),
    curve([(290, 330), (320, 470), (400, 550), (520, 550), (600, 470), (630, 330)]),
    arc(at(665.0, 420.0), 72.0, 135.0, -115.0),
    lines([(630, 330), (290, 330)]),
    steam(365),
    steam(465),
    steam(565),
  ]
}

fn steam(x: Int) -> Stroke { curve([(x, 255), (x - 22, 200), (x + 14, 135), (x - 6, 75)]) }

pub fn cat() -> List<Stroke> {
  whiskers = [lines([(270, 215), (185, 200)]), lines([(275, 275), (195, 305)])]
  ears = lines([(348, 163), (335, 65), (400, 120), (460, 120), (525, 65), (512, 163)])
  [
    curve([(780, 300), (735, 400), (765, 520), (685, 610), (555, 605)]),
    curve([
      (490, 305), (555, 430), (565, 560), (500, 635), (360, 635), (295, 560), (305, 430),
      (370, 305),
    ]),
    arc(at(430.0, 220.0), 100.0, -35.0, 215.0).then(ears),
    lines([(394, 212), (394, 216)]),
    lines([(466, 212), (466, 216)]),
  ]
    + whiskers.map(whisker => whisker.mirrored(430.0))
    + whiskers
}

pub fn boat() -> List<Stroke> {
  [
    curve([(210, 500), (270, 590), (380, 625), (590, 625), (700, 590), (760, 500)]),
    lines([(760, 500), (210, 500)]),
    lines([(400, 425), (235, 425), (400, 170)]),
    lines([(470, 500), (470, 70)]),
    curve([(470, 70), (625, 220), (725, 425)]).then(lines([(725, 425), (470, 425)])),
  ]
}

pub fn umbrella() -> List<Stroke> {
  [
    lines([(150, 460), (125, 530)]),
    lines([(260, 520), (235, 590)]),
    scallop(300.0).then(scallop(480.0)).then(scallop(660.0)),
    lines([(480, 305), (480, 590)]).then(arc(at(425.0, 590.0), 55.0, 0.0, 180.0)),
    arc(at(480.0, 360.0), 270.0, 180.0, 360.0),
    lines([(670, 450), (645, 520)]),
    lines([(790, 440), (765, 510)]),
  ]
}

fn scallop(x: F64) -> Stroke { arc(at(x, 400.0), 98.0, 204.0, 336.0) }

pub fn butterfly() -> List<Stroke> {
  upper = curve([(465, 340), (360, 180), (215, 120), (165, 225), (255, 345), (465, 385)])
  lower = curve([(465, 395), (300, 445), (255, 560), (345, 605), (465, 470)])
  feeler = curve([(476, 230), (450, 140), (405, 85)])
  [
    upper,
    lower,
    feeler,
    lower.mirrored(480.0),
    lines([(480, 570), (480, 235)]),
    feeler.mirrored(480.0),
    upper.mirrored(480.0),
  ]
}

// The character 永, which means "forever". Calligraphers learn on it, since it has every basic
// stroke.
pub fn forever() -> List<Stroke> {
  [
    lines([(200, 370), (380, 345)]).then(curve([(380, 345), (310, 490), (190, 600)])),
    lines([(340, 235), (490, 215), (490, 630), (415, 580)]),
    curve([(515, 310), (600, 470), (700, 555), (810, 595)]),
    curve([(720, 250), (640, 330), (555, 380)]),
    lines([(440, 80), (510, 130)]),
  ]
}
