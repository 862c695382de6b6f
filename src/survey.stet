// What the user has entered: known positions, clicks in photos, bones, totals and traces.
import ./fraction { Fraction }
import ./point { Point }

pub type LandmarkId = index of Survey.landmarks
pub type PhotoId = index of Survey.photos
pub type ClickId = index of Survey.clicks
pub type BoneId = index of Survey.bones
pub type TotalId = index of Survey.totals

// The traces are kept out of the survey, so that nothing that solves or measures it can read them.
pub data Input { survey: Survey, traces: List<Trace> }

pub data Survey {
  landmarks: List<Landmark> = [],
  photos: List<Photo> = [],
  clicks: List<Click> = [],
  bones: List<Bone> = [],
  totals: List<Total> = [],
  ratios: List<Ratio> = [],
  scale: Scale? = none,
}

// Any named point of the slab, such as a card's corner or the end of a bone.
pub data Landmark { name: Text, known: Point? = none }
pub data Photo { name: Text, line: Int, clicks: List<ClickId> = [] }
pub data Click { photo: PhotoId, landmark: LandmarkId, pixel: Point }
pub data Trace { name: Text, photo: PhotoId, pixels: List<Point> }
pub data Ends { from: LandmarkId, to: LandmarkId }
pub data Bone { name: Text, ends: Ends }
pub data Total { name: Text, bones: List<BoneId> }
pub data Ratio { above: BoneId, below: BoneId }

// The known length. Without `measured`, it's the known positions themselves that are in `unit`.
pub data Scale { unit: Text, line: Int, measured: Measured? = none }
pub data Measured { ends: Ends, length: Fraction }

// Why a survey is refused, in words for the user.
pub data Problem { line: Int?, message: Text }

// These two give -1 if there's no such click.
pub spec fn Survey.photo_of(self, id: ClickId) -> Int {
  if @clicks.get(Int(id)) is some(click) { Int(click.photo) } else { -1 }
}

pub spec fn Survey.landmark_of(self, id: ClickId) -> Int {
  if @clicks.get(Int(id)) is some(click) { Int(click.landmark) } else { -1 }
}

// Each photo lists all its own clicks and no others, and has at most one on any landmark.
pub spec fn Survey.is_linked(self) -> Bool {
  (every at, photo in @photos {
    every id in photo.clicks { @photo_of(id) == at }
  })
    and (every id: ClickId {
      if @clicks.get(Int(id)) is some(click) {
        @photos.get(Int(click.photo)) is some(photo) and photo.clicks.has(id)
      }
    })
    and every at, click in @clicks {
      every earlier in 0..at {
        @clicks[earlier].photo != click.photo or @clicks[earlier].landmark != click.landmark
      }
    }
}

pub spec fn Survey.differs_only_in_totals(self, other: Survey) -> Bool {
  self == Survey { ..other, totals: @totals }
}

pub fn Survey.name_clicked(self, click: ClickId) -> Text {
  @landmarks[@clicks[click].landmark].name
}

pub fn Survey.names_clicked(self, clicks: [ClickId]) -> Text {
  clicks.map(click => @name_clicked(click)).join(", ")
}

pub fn Survey.click_label(self, click: ClickId) -> Text {
  "{@name_clicked(click)} in {@photos[@clicks[click].photo].name}"
}
