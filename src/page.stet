// An A4 page, measured in tenths of a millimeter.
import markup
import ./thread { Yarn }

pub const width = 2100
pub const height = 2970

pub fn sheet(title: Str, yarn: Yarn, parts: [Html]) -> Text {
  svg: Html = """
    <svg xmlns="http://www.w3.org/2000/svg" width="210mm" height="297mm" viewBox="0 0 {width} {height}" font-family="Georgia, 'Liberation Serif', 'Times New Roman', serif" fill="{yarn.ink}">
    <title>{title}</title>
    {thread.definitions(yarn)}<rect width="{width}" height="{height}" fill="#fff"/>
    {Html.join(parts)}</svg>

    """
  svg.xml()
}
