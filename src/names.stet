// What the names of elements and attributes mean for the blanks in and around them. Every name here
// is in lower case.

import ./models/browser { is_known }

// The elements that need treatment of their own. A raw element's contents are text up to its end
// tag, whatever they look like. An enclosure can change that, as context.stet explains. Inside SVG
// or MathML, some elements hold HTML, which tracking.stet looks out for.
pub table Element | is_raw: Bool | allows_blanks_in_tag: Bool | role: Role = :plain {
  ordinary        | false        | true
  page_setting    | false        | false
  plaintext       | false        | false
  frameset        | false        | true
  script          | true         | false
  style           | true         | false
  title           | true         | true                       | :html_holder
  textarea        | true         | true
  iframe          | true         | true
  noembed         | true         | true
  noframes        | true         | true
  xmp             | true         | true
  svg             | false        | true                       | :enclosure
  math            | false        | true                       | :enclosure
  select          | false        | true                       | :enclosure
  noscript        | false        | true                       | :enclosure
  template        | false        | true                       | :enclosure
  foreignobject   | false        | true                       | :html_holder
  desc            | false        | true                       | :html_holder
  mi              | false        | true                       | :html_holder
  mo              | false        | true                       | :html_holder
  mn              | false        | true                       | :html_holder
  ms              | false        | true                       | :html_holder
  mtext           | false        | true                       | :html_holder
  annotation_xml  | false        | true                       | :html_holder
}

pub type Role = plain | enclosure | html_holder

pub table element_named(name: [u8]) -> Element {
  "script"           => :script
  "style"            => :style
  "title"            => :title
  "textarea"         => :textarea
  "iframe"           => :iframe
  "noembed"          => :noembed
  "noframes"         => :noframes
  "xmp"              => :xmp
  "svg"              => :svg
  "math"             => :math
  "select"           => :select
  "noscript"         => :noscript
  "template"         => :template
  "foreignobject"    => :foreignobject
  "desc"             => :desc
  "mi"               => :mi
  "mo"               => :mo
  "mn"               => :mn
  "ms"               => :ms
  "mtext"            => :mtext
  "annotation-xml"   => :annotation_xml
  "frameset"         => :frameset
  "plaintext"        => :plaintext

  // These load code, or redirect the page or its links, even with an approved scheme.
  "base" or "link" or "meta" or "object" or "embed" or "param" or "applet" => :page_setting

  // In SVG, these can set another element's link from an attribute that isn't one.
  "animate" or "set" => :page_setting

  else               => :ordinary
}

pub type Attribute = ordinary | link | link_list | script | style

pub fn attribute_named(name: [u8]) -> Attribute {
  // Browsers keep adding event handlers, so no list of them would stay complete.
  if name.starts_with("on") { return :script }

  match name {
    "href" | "xlink:href" | "src" | "action" | "formaction" | "poster" | "cite" => :link
    "background" | "data" | "longdesc" | "manifest" | "usemap" | "xml:base" => :link
    "srcset" | "imagesrcset" | "ping" | "attributionsrc" => :link_list
    "srcdoc" => :script
    "style" => :style

    // In SVG these hold CSS, in which `url(…)` is a link.
    "fill" | "stroke" | "filter" | "mask" | "clip-path" | "cursor" => :style
    "marker-start" | "marker-mid" | "marker-end" => :style

    else => :ordinary
  }
}

// The standard attributes that hold only text, a number, a color or a shape, as README.md lists
// them. Any other could be a link, a script or a permission that we don't know of.
pub fn takes_blanks(name: [u8]) -> Bool {
  claim result == is_known(name)

  match name {
    "abbr" | "align" | "alt" | "class" | "datetime" | "dir" | "dominant-baseline" => true
    "download" | "font-family" | "font-style" | "font-weight" | "for" | "headers" => true
    "hreflang" | "id" | "label" | "lang" | "list" | "name" | "placeholder" | "role" => true
    "scope" | "srclang" | "summary" | "text-anchor" | "title" | "valign" | "value" => true
    "xml:lang" => true

    "border" | "cellpadding" | "cellspacing" | "cols" | "colspan" | "fill-opacity" => true
    "flood-opacity" | "font-size" | "height" | "high" | "letter-spacing" | "low" | "max" => true
    "maxlength" | "min" | "minlength" | "offset" | "opacity" | "optimum" | "pathlength" => true
    "rows" | "rowspan" | "size" | "span" | "start" | "startoffset" | "step" => true
    "stop-opacity" | "stroke-dasharray" | "stroke-dashoffset" | "stroke-miterlimit" => true
    "stroke-opacity" | "stroke-width" | "tabindex" | "textlength" | "width" => true
    "word-spacing" => true

    "bgcolor" | "color" | "flood-color" | "lighting-color" | "stop-color" => true

    "coords" | "cx" | "cy" | "d" | "dx" | "dy" | "fr" | "fx" | "fy" | "gradienttransform" => true
    "markerheight" | "markerwidth" | "patterntransform" | "points" | "preserveaspectratio" => true
    "r" | "refx" | "refy" | "rotate" | "rx" | "ry" | "shape" | "stroke-linecap" => true
    "stroke-linejoin" | "transform" | "transform-origin" | "viewbox" | "x" | "x1" | "x2" => true
    "y" | "y1" | "y2" => true

    else => name.starts_with("data-") or name.starts_with("aria-") or attribute_named(name) == :link
  }
}
